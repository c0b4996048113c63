textarea { width: 100%; word-break: break-all }
