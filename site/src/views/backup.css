.notice { margin-block: 0.75rem 0; }
