.profile { color: var(--muted-foreground) }
.profile b { color: var(--foreground); font-weight: 600 }
