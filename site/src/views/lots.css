.yours { color: var(--yours) }
