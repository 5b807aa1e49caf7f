.sheet :global(.multi-select) { max-height: 10rem; overflow-y: auto }
