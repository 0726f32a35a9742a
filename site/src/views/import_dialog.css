textarea { width: 100%; height: 12rem; font: 0.8rem/1.5 ui-monospace, monospace; white-space: pre }
