{
  "title": "finish() drops one job too many",
  "snapshots": [
    {
      "label": "before finish(j7)",
      "variables": {"queue": {"ref": "q"}},
      "objects": [
        {"id": "q", "type": "Queue", "fields": {"head": {"ref": "j1"}, "done": [0, 0, 0, 0, 0, 0, 0, 0, 0, 0, 0, 0, 0, 0, 0, 0]}},
        {"id": "j1", "type": "Job", "fields": {"next": {"ref": "j2"}}},
        {"id": "j2", "type": "Job", "fields": {"next": {"ref": "j3"}}},
        {"id": "j3", "type": "Job", "fields": {"next": {"ref": "j4"}}},
        {"id": "j4", "type": "Job", "fields": {"next": {"ref": "j5"}}},
        {"id": "j5", "type": "Job", "fields": {"next": {"ref": "j6"}}},
        {"id": "j6", "type": "Job", "fields": {"next": {"ref": "j7"}}},
        {"id": "j7", "type": "Job", "fields": {"next": {"ref": "j8"}}},
        {"id": "j8", "type": "Job", "fields": {"next": {"ref": "j9"}}},
        {"id": "j9", "type": "Job", "fields": {"next": {"ref": "j10"}}},
        {"id": "j10", "type": "Job", "fields": {"next": {"ref": "j11"}}},
        {"id": "j11", "type": "Job", "fields": {"next": {"ref": "j12"}}},
        {"id": "j12", "type": "Job", "fields": {"next": {"ref": "j13"}}},
        {"id": "j13", "type": "Job", "fields": {"next": {"ref": "j14"}}},
        {"id": "j14", "type": "Job", "fields": {"next": {"ref": "j15"}}},
        {"id": "j15", "type": "Job", "fields": {"next": {"ref": "j16"}}},
        {"id": "j16", "type": "Job", "fields": {"next": null}}
      ]
    },
    {
      "label": "after finish(j7)",
      "variables": {"queue": {"ref": "q"}},
      "objects": [
        {"id": "q", "type": "Queue", "fields": {"head": {"ref": "j1"}, "done": [0, 0, 0, 0, 0, 0, 1, 0, 0, 0, 0, 0, 0, 0, 0, 0]}},
        {"id": "j1", "type": "Job", "fields": {"next": {"ref": "j2"}}},
        {"id": "j2", "type": "Job", "fields": {"next": {"ref": "j3"}}},
        {"id": "j3", "type": "Job", "fields": {"next": {"ref": "j4"}}},
        {"id": "j4", "type": "Job", "fields": {"next": {"ref": "j5"}}},
        {"id": "j5", "type": "Job", "fields": {"next": {"ref": "j6"}}},
        {"id": "j6", "type": "Job", "fields": {"next": {"ref": "j9"}}},
        {"id": "j7", "type": "Job", "fields": {"next": {"ref": "j8"}}},
        {"id": "j8", "type": "Job", "fields": {"next": {"ref": "j9"}}},
        {"id": "j9", "type": "Job", "fields": {"next": {"ref": "j10"}}},
        {"id": "j10", "type": "Job", "fields": {"next": {"ref": "j11"}}},
        {"id": "j11", "type": "Job", "fields": {"next": {"ref": "j12"}}},
        {"id": "j12", "type": "Job", "fields": {"next": {"ref": "j13"}}},
        {"id": "j13", "type": "Job", "fields": {"next": {"ref": "j14"}}},
        {"id": "j14", "type": "Job", "fields": {"next": {"ref": "j15"}}},
        {"id": "j15", "type": "Job", "fields": {"next": {"ref": "j16"}}},
        {"id": "j16", "type": "Job", "fields": {"next": null}}
      ]
    }
  ]
}
