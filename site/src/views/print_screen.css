.unplaced p { margin-block: 0.5rem }
