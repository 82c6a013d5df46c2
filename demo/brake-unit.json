{
  "edition": "BCU-4",
  "requirements": [
    {"id": "SYS-1", "revision": 1, "text": "The unit shall control wheel braking.", "children": ["BRK-1", "BRK-2"], "procedures": []},
    {"id": "BRK-1", "revision": 2, "text": "Brake pressure shall reach 90% of demand within 120 ms.", "children": [], "procedures": ["TP-10", "TP-11"]},
    {"id": "BRK-2", "revision": 3, "text": "The unit shall release a skidding wheel within 40 ms.", "children": [], "procedures": ["TP-11"]},
    {"id": "SYS-2", "revision": 1, "text": "The unit shall withstand its environment.", "children": ["ENV-1", "ENV-2", "ENV-3", "ENV-4"], "procedures": []},
    {"id": "ENV-1", "revision": 2, "text": "The unit shall operate from −55 °C to +85 °C.", "children": [], "procedures": ["TP-20"]},
    {"id": "ENV-2", "revision": 1, "text": "The unit shall operate during 8 g of random vibration.", "children": [], "procedures": ["TP-21"]},
    {"id": "ENV-3", "revision": 1, "text": "The unit shall ride through a 50 ms loss of power.", "children": [], "procedures": ["TP-22"]},
    {"id": "ENV-4", "revision": 1, "text": "The housing shall resist hydraulic fluid.", "children": [], "procedures": []}
  ],
  "approvals": [
    {"id": "AP-31", "requirement": "BRK-2", "from_revision": 2, "to_revision": 3, "approved_by": "Ines Roy"}
  ],
  "similarities": [
    {"id": "SIM-7", "from_hardware": "CFG-A", "to_hardware": "CFG-B", "requirements": ["BRK-1", "ENV-2"], "approved_by": "Tomas Berg"},
    {"id": "SIM-8", "from_hardware": "CFG-B", "to_hardware": "CFG-C", "requirements": ["BRK-1", "BRK-2", "ENV-3"], "approved_by": "Tomas Berg"}
  ],
  "procedures": [
    {"id": "TP-10", "title": "Pressure step response"},
    {"id": "TP-11", "title": "Dynamometer stops"},
    {"id": "TP-20", "title": "Temperature cycling"},
    {"id": "TP-21", "title": "Random vibration"},
    {"id": "TP-22", "title": "Power interruption"},
    {"id": "TP-30", "title": "Salt fog"}
  ],
  "runs": [
    {"id": "T-101", "procedure": "TP-10", "requirement": "BRK-1", "revision": 2, "hardware": "CFG-B", "outcome": "passed", "finished_at": "2024-10-01T09:30:00Z"},
    {"id": "T-102", "procedure": "TP-11", "requirement": "BRK-1", "revision": 2, "hardware": "CFG-B", "outcome": "passed", "finished_at": "2024-10-02T14:00:00Z"},
    {"id": "T-102", "procedure": "TP-11", "requirement": "BRK-2", "revision": 2, "hardware": "CFG-B", "outcome": "passed", "finished_at": "2024-10-02T14:00:00Z"},
    {"id": "T-103", "procedure": "TP-20", "requirement": "ENV-1", "revision": 1, "hardware": "CFG-B", "outcome": "passed", "finished_at": "2024-10-07T16:45:00Z"},
    {"id": "T-104", "procedure": "TP-21", "requirement": "ENV-2", "revision": 1, "hardware": "CFG-A", "outcome": "passed", "finished_at": "2024-10-09T11:10:00Z"},
    {"id": "T-105", "procedure": "TP-22", "requirement": "ENV-3", "revision": 1, "hardware": "CFG-B", "outcome": "passed", "finished_at": "2024-10-10T10:00:00Z"},
    {"id": "T-106", "procedure": "TP-22", "requirement": "ENV-3", "revision": 1, "hardware": "CFG-B", "outcome": "failed", "finished_at": "2024-11-04T08:20:00Z"}
  ]
}
