textarea { max-height: 30dvh; resize: none; word-break: break-all }
