.why-not-wait { padding: 4px 14px; color: var(--muted-foreground); font-size: 12px }

@media (max-height: 559px) {
  .why-not-wait { padding-block: 2px; line-height: 1.25 }
}
