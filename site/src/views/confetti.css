@media (prefers-reduced-motion: no-preference) {
  .confetti > g { animation: flutter 4s linear 6 }
}

@keyframes flutter {
  from, to { opacity: 0 }
  15%, 80% { opacity: 1 }
  to { translate: 30px 240px }
}
