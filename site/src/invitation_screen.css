.invitation-note { margin: 1rem 0 0; font-size: 0.875rem; text-align: center }
