.invitation-link { width: 100%; max-width: none; text-overflow: ellipsis }
