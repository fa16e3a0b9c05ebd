.why-not-wait { padding: 4px 14px; color: var(--muted-foreground); font-size: 12px }
.choices { display: grid; grid-template-columns: repeat(4, 1fr); gap: 8px; margin-top: 14px }
.choices button { height: 42px; padding-inline: 0 }

@media (max-height: 559px) {
  .why-not-wait { padding-block: 2px; line-height: 1.25 }
}
