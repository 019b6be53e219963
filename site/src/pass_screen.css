.already-listed { max-height: 25vh; overflow-y: auto }
