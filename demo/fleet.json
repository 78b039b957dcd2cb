{
  "hosts": [
    {"name": "alpha", "agent": "http://127.0.0.1:7071", "memory_mb": 4096},
    {"name": "beta", "agent": "http://127.0.0.1:7072", "memory_mb": 4096},
    {"name": "gamma", "agent": "http://127.0.0.1:7073", "memory_mb": 2048, "repair": false}
  ],
  "services": [
    {"name": "web", "copies": 3, "memory_mb": 512, "spread": true},
    {"name": "search", "copies": 2, "memory_mb": 3000, "start_limit_seconds": 30}
  ],
  "grace_seconds": 5,
  "interval_seconds": 1,
  "timeout_seconds": 1,
  "max_moves": 1,
  "move_wait_seconds": 10
}
