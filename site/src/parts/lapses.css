.lapse { margin: 0; padding-left: 0.75rem; border-left: 3px solid var(--warning-mark); overflow-wrap: anywhere }
