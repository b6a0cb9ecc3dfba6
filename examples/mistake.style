#road { width: 2 * red }
