{
  "title": "A rotation leaves a subtree shared",
  "snapshots": [
    {
      "label": "before insert(10)",
      "variables": {"root": {"ref": "t50"}, "node": null},
      "objects": [
        {"id": "t50", "type": "Tree", "fields": {"key": 50, "left": {"ref": "t30"}, "right": {"ref": "t70"}}},
        {"id": "t30", "type": "Tree", "fields": {"key": 30, "left": {"ref": "t20"}, "right": {"ref": "t40"}}},
        {"id": "t70", "type": "Tree", "fields": {"key": 70, "left": {"ref": "t60"}, "right": {"ref": "t80"}}},
        {"id": "t20", "type": "Tree", "fields": {"key": 20, "left": null, "right": null}},
        {"id": "t40", "type": "Tree", "fields": {"key": 40, "left": null, "right": null}},
        {"id": "t60", "type": "Tree", "fields": {"key": 60, "left": null, "right": null}},
        {"id": "t80", "type": "Tree", "fields": {"key": 80, "left": null, "right": null}}
      ]
    },
    {
      "label": "after insert(10)",
      "variables": {"root": {"ref": "t50"}, "node": {"ref": "t10"}},
      "objects": [
        {"id": "t50", "type": "Tree", "fields": {"key": 50, "left": {"ref": "t30"}, "right": {"ref": "t70"}}},
        {"id": "t30", "type": "Tree", "fields": {"key": 30, "left": {"ref": "t20"}, "right": {"ref": "t40"}}},
        {"id": "t70", "type": "Tree", "fields": {"key": 70, "left": {"ref": "t60"}, "right": {"ref": "t80"}}},
        {"id": "t20", "type": "Tree", "fields": {"key": 20, "left": {"ref": "t10"}, "right": null}},
        {"id": "t40", "type": "Tree", "fields": {"key": 40, "left": null, "right": null}},
        {"id": "t60", "type": "Tree", "fields": {"key": 60, "left": null, "right": null}},
        {"id": "t80", "type": "Tree", "fields": {"key": 80, "left": null, "right": null}},
        {"id": "t10", "type": "Tree", "fields": {"key": 10, "left": null, "right": null}}
      ]
    },
    {
      "label": "after rebalance()",
      "variables": {"root": {"ref": "t50"}, "node": {"ref": "t70"}},
      "objects": [
        {"id": "t50", "type": "Tree", "fields": {"key": 50, "left": {"ref": "t30"}, "right": {"ref": "t70"}}},
        {"id": "t30", "type": "Tree", "fields": {"key": 30, "left": {"ref": "t20"}, "right": {"ref": "t40"}}},
        {"id": "t70", "type": "Tree", "fields": {"key": 70, "left": {"ref": "t40"}, "right": {"ref": "t80"}}},
        {"id": "t20", "type": "Tree", "fields": {"key": 20, "left": {"ref": "t10"}, "right": null}},
        {"id": "t40", "type": "Tree", "fields": {"key": 40, "left": null, "right": null}},
        {"id": "t60", "type": "Tree", "fields": {"key": 60, "left": null, "right": null}},
        {"id": "t80", "type": "Tree", "fields": {"key": 80, "left": null, "right": null}},
        {"id": "t10", "type": "Tree", "fields": {"key": 10, "left": null, "right": null}}
      ]
    },
    {
      "label": "after remove(40)",
      "variables": {"root": {"ref": "t50"}, "node": null},
      "objects": [
        {"id": "t50", "type": "Tree", "fields": {"key": 50, "left": {"ref": "t30"}, "right": {"ref": "t70"}}},
        {"id": "t30", "type": "Tree", "fields": {"key": 30, "left": {"ref": "t20"}, "right": null}},
        {"id": "t70", "type": "Tree", "fields": {"key": 70, "left": {"ref": "t40"}, "right": {"ref": "t80"}}},
        {"id": "t20", "type": "Tree", "fields": {"key": 20, "left": {"ref": "t10"}, "right": null}},
        {"id": "t60", "type": "Tree", "fields": {"key": 60, "left": null, "right": null}},
        {"id": "t80", "type": "Tree", "fields": {"key": 80, "left": null, "right": null}},
        {"id": "t10", "type": "Tree", "fields": {"key": 10, "left": null, "right": null}}
      ]
    }
  ]
}
