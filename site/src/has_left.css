.has-left { width: fit-content }
