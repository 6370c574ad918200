{
  "meeting": {"title": "Product offsite", "start": 540, "end": 1020},
  "items": [
    {"title": "Welcome", "kind": {"topic": {"shortest": 5, "ideal": 10, "priority": 2, "is_parked": false}}, "depth": 0},
    {"title": "Strategy", "kind": "session", "depth": 0},
    {"title": "Last year in review", "kind": {"topic": {"shortest": 20, "ideal": 40, "priority": 3, "is_parked": false}}, "depth": 1},
    {"title": "Next year's goals", "kind": {"topic": {"shortest": 45, "ideal": 75, "priority": 1, "is_parked": false}}, "depth": 1},
    {"title": "Pricing", "kind": {"topic": {"shortest": 20, "ideal": 45, "priority": 2, "is_parked": false}}, "depth": 1},
    {"title": "Coffee", "kind": {"topic": {"shortest": 10, "ideal": 15, "priority": 1, "is_parked": false}}, "depth": 0},
    {"title": "Hiring plan", "kind": {"topic": {"shortest": 20, "ideal": 45, "priority": 4, "is_parked": false}}, "depth": 0},
    {"title": "Lunch", "kind": {"fixed": {"start": 750, "minutes": 60}}, "depth": 0},
    {"title": "Product", "kind": "session", "depth": 0},
    {"title": "Roadmap", "kind": {"topic": {"shortest": 40, "ideal": 60, "priority": 1, "is_parked": false}}, "depth": 1},
    {"title": "Demos", "kind": {"topic": {"shortest": 30, "ideal": 45, "priority": 3, "is_parked": false}}, "depth": 1},
    {"title": "Support backlog", "kind": {"topic": {"shortest": 25, "ideal": 30, "priority": 5, "is_parked": false}}, "depth": 1},
    {"title": "Guest call: Dr. Okafor", "kind": {"fixed": {"start": 900, "minutes": 30}}, "depth": 0},
    {"title": "Office move", "kind": {"topic": {"shortest": 15, "ideal": 30, "priority": 4, "is_parked": false}}, "depth": 0},
    {"title": "Decisions and owners", "kind": {"topic": {"shortest": 20, "ideal": 40, "priority": 1, "is_parked": false}}, "depth": 0}
  ]
}
