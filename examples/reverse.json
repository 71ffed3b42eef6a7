{
  "title": "reverse() loses the end of the list",
  "snapshots": [
    {
      "label": "list.c:12, before the loop",
      "variables": {"head": {"ref": "n1"}, "prev": null, "cur": {"ref": "n1"}, "count": 0},
      "objects": [
        {"id": "n1", "type": "Node", "fields": {"value": 10, "next": {"ref": "n2"}}},
        {"id": "n2", "type": "Node", "fields": {"value": 20, "next": {"ref": "n3"}}},
        {"id": "n3", "type": "Node", "fields": {"value": 30, "next": {"ref": "n4"}}},
        {"id": "n4", "type": "Node", "fields": {"value": 40, "next": null}}
      ]
    },
    {
      "label": "list.c:17, after one pass",
      "variables": {"head": {"ref": "n1"}, "prev": {"ref": "n1"}, "cur": {"ref": "n2"}, "count": 1},
      "objects": [
        {"id": "n1", "type": "Node", "fields": {"value": 10, "next": null}},
        {"id": "n2", "type": "Node", "fields": {"value": 20, "next": {"ref": "n3"}}},
        {"id": "n3", "type": "Node", "fields": {"value": 30, "next": {"ref": "n4"}}},
        {"id": "n4", "type": "Node", "fields": {"value": 40, "next": null}}
      ]
    },
    {
      "label": "list.c:17, after two passes",
      "variables": {"head": {"ref": "n1"}, "prev": {"ref": "n2"}, "cur": {"ref": "n3"}, "count": 2},
      "objects": [
        {"id": "n1", "type": "Node", "fields": {"value": 10, "next": null}},
        {"id": "n2", "type": "Node", "fields": {"value": 20, "next": {"ref": "n1"}}},
        {"id": "n3", "type": "Node", "fields": {"value": 30, "next": {"ref": "n4"}}},
        {"id": "n4", "type": "Node", "fields": {"value": 40, "next": null}}
      ]
    },
    {
      "label": "list.c:20, the loop stopped early",
      "variables": {"head": {"ref": "n2"}},
      "objects": [
        {"id": "n1", "type": "Node", "fields": {"value": 10, "next": null}},
        {"id": "n2", "type": "Node", "fields": {"value": 20, "next": {"ref": "n1"}}},
        {"id": "n3", "type": "Node", "fields": {"value": 30, "next": {"ref": "n4"}}},
        {"id": "n4", "type": "Node", "fields": {"value": 40, "next": null}}
      ]
    }
  ]
}
