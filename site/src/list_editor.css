.editable-issue { display: flex; flex: 1; align-items: center; gap: 0.25rem; padding-block: 0.5rem }
