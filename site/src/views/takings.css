.gauge, .payout { position: absolute; translate: -50% -50%; border-radius: 20px; color: white; font-weight: 700; white-space: nowrap; pointer-events: none }
.gauge { top: 50%; left: 50%; padding: 4px 16px; background: rgb(20 45 70 / 0.8); font: 700 24px var(--font-heading) }
.payout { padding: 0 7px; background: var(--yours); opacity: 0; animation: pay ease-out }

@keyframes pay {
  10%, 75% { opacity: 1 }
  100% { transform: translateY(-34px) }
}
