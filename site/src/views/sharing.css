small { order: 1; flex-basis: 100%; color: #1d6e43; text-align: center }
textarea { width: 100%; word-break: break-all }
