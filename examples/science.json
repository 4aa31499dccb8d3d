{
  "walks": [
    {"from": "Main", "to": "Science", "minutes": 10},
    {"from": "Main", "to": "Observatory", "minutes": 15},
    {"from": "Science", "to": "Observatory", "minutes": 20}
  ],
  "courses": [
    {"name": "CHEM101", "components": [
      {"name": "lecture", "sections": [
        {"name": "A", "meetings": [{"days": ["mon", "wed"], "time": "09:00-09:50", "building": "Science"}]},
        {"name": "B", "meetings": [{"days": ["tue", "thu"], "time": "09:00-09:50", "building": "Science"}]}
      ]},
      {"name": "lab", "sections": [
        {"name": "L1", "linked_to": ["A"], "meetings": [{"days": ["tue"], "time": "14:00-17:00", "building": "Science", "weeks": "odd"}]},
        {"name": "L2", "linked_to": ["A"], "meetings": [{"days": ["thu"], "time": "14:00-17:00", "building": "Science", "weeks": "odd"}]},
        {"name": "L3", "linked_to": ["B"], "meetings": [{"days": ["wed"], "time": "14:00-17:00", "building": "Science", "weeks": "odd"}]}
      ]}
    ]},
    {"name": "PHYS101", "components": [
      {"name": "lecture", "sections": [
        {"name": "A", "meetings": [{"days": ["mon", "wed"], "time": "10:00-10:50", "building": "Observatory"}]}
      ]},
      {"name": "lab", "sections": [
        {"name": "P1", "meetings": [{"days": ["wed"], "time": "14:00-17:00", "building": "Science", "weeks": "even"}]},
        {"name": "P2", "meetings": [{"days": ["wed"], "time": "14:00-17:00", "building": "Science", "weeks": "odd"}]},
        {"name": "P3", "meetings": [{"days": ["tue"], "time": "08:00-11:00", "building": "Science"}]},
        {"name": "P4", "meetings": [{"days": ["thu"], "time": "08:00-11:00", "building": "Science"}]}
      ]}
    ]},
    {"name": "MATH101", "components": [
      {"name": "lecture", "sections": [
        {"name": "A", "meetings": [{"days": ["mon", "wed"], "time": "12:00-12:50", "building": "Main"}]}
      ]},
      {"name": "tutorial", "sections": [
        {"name": "T1", "meetings": [{"days": ["wed"], "time": "15:00-15:50", "building": "Main"}]},
        {"name": "T2", "meetings": [{"days": ["fri"], "time": "10:00-10:50", "building": "Main"}]}
      ]}
    ]},
    {"name": "BIO101", "components": [
      {"name": "lecture", "sections": [
        {"name": "A", "meetings": [{"days": ["tue", "thu"], "time": "11:00-11:50", "building": "Main"}]}
      ]},
      {"name": "lab", "sections": [
        {"name": "F1", "meetings": [{"days": ["tue"], "time": "13:00-16:00", "building": "Science"}]}
      ]}
    ]}
  ],
  "programs": [
    {"name": "Biology", "courses": ["BIO101", "CHEM101", "MATH101"]},
    {"name": "Chemistry", "courses": ["CHEM101", "PHYS101", "MATH101"]},
    {"name": "Physics", "courses": ["PHYS101", "MATH101"]}
  ],
  "moves": [
    {"name": "Hold both chemistry lectures at 11:30", "changes": [
      {"course": "CHEM101", "section": "A", "meetings": [{"days": ["tue", "thu"], "time": "11:30-12:20", "building": "Science"}]},
      {"course": "CHEM101", "section": "B", "meetings": [{"days": ["tue", "thu"], "time": "11:30-12:20", "building": "Main"}]}
    ]},
    {"name": "Hold the biology lab on Monday", "changes": [
      {"course": "BIO101", "section": "F1", "meetings": [{"days": ["mon"], "time": "14:00-17:00", "building": "Science"}]}
    ]},
    {"name": "Start the physics lecture at 10:30", "changes": [
      {"course": "PHYS101", "section": "A", "meetings": [{"days": ["mon", "wed"], "time": "10:30-11:20", "building": "Observatory"}]}
    ]}
  ]
}
