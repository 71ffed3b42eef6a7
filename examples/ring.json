{
  "title": "The run queue keeps a task that has exited",
  "snapshots": [
    {
      "label": "five tasks",
      "variables": {"scheduler": {"ref": "q"}},
      "objects": [
        {"id": "q", "type": "Scheduler", "fields": {"current": {"ref": "0x10"}, "size": 5}},
        {"id": "0x10", "type": "Task", "fields": {"name": "init", "next": {"ref": "0x20"}, "prev": {"ref": "0x60"}}},
        {"id": "0x20", "type": "Task", "fields": {"name": "shell", "next": {"ref": "0x30"}, "prev": {"ref": "0x10"}}},
        {"id": "0x30", "type": "Task", "fields": {"name": "editor", "next": {"ref": "0x50"}, "prev": {"ref": "0x20"}}},
        {"id": "0x50", "type": "Task", "fields": {"name": "cc", "next": {"ref": "0x60"}, "prev": {"ref": "0x30"}}},
        {"id": "0x60", "type": "Task", "fields": {"name": "ld", "next": {"ref": "0x10"}, "prev": {"ref": "0x50"}}}
      ]
    },
    {
      "label": "spawn(make)",
      "variables": {"scheduler": {"ref": "q"}},
      "objects": [
        {"id": "q", "type": "Scheduler", "fields": {"current": {"ref": "0x10"}, "size": 6}},
        {"id": "0x10", "type": "Task", "fields": {"name": "init", "next": {"ref": "0x20"}, "prev": {"ref": "0x60"}}},
        {"id": "0x20", "type": "Task", "fields": {"name": "shell", "next": {"ref": "0x30"}, "prev": {"ref": "0x10"}}},
        {"id": "0x30", "type": "Task", "fields": {"name": "editor", "next": {"ref": "0x40"}, "prev": {"ref": "0x20"}}},
        {"id": "0x50", "type": "Task", "fields": {"name": "cc", "next": {"ref": "0x60"}, "prev": {"ref": "0x40"}}},
        {"id": "0x60", "type": "Task", "fields": {"name": "ld", "next": {"ref": "0x10"}, "prev": {"ref": "0x50"}}},
        {"id": "0x40", "type": "Task", "fields": {"name": "make", "next": {"ref": "0x50"}, "prev": {"ref": "0x30"}}}
      ]
    },
    {
      "label": "exit(cc) forgets to update prev",
      "variables": {"scheduler": {"ref": "q"}},
      "objects": [
        {"id": "q", "type": "Scheduler", "fields": {"current": {"ref": "0x10"}, "size": 5}},
        {"id": "0x10", "type": "Task", "fields": {"name": "init", "next": {"ref": "0x20"}, "prev": {"ref": "0x60"}}},
        {"id": "0x20", "type": "Task", "fields": {"name": "shell", "next": {"ref": "0x30"}, "prev": {"ref": "0x10"}}},
        {"id": "0x30", "type": "Task", "fields": {"name": "editor", "next": {"ref": "0x40"}, "prev": {"ref": "0x20"}}},
        {"id": "0x50", "type": "Task", "fields": {"name": "cc", "next": {"ref": "0x60"}, "prev": {"ref": "0x40"}}},
        {"id": "0x60", "type": "Task", "fields": {"name": "ld", "next": {"ref": "0x10"}, "prev": {"ref": "0x50"}}},
        {"id": "0x40", "type": "Task", "fields": {"name": "make", "next": {"ref": "0x60"}, "prev": {"ref": "0x30"}}}
      ]
    }
  ]
}
