.snowfall { opacity: 0.8; animation: fall 14s linear infinite }

@keyframes fall { to { translate: 0 500px } }

@media (prefers-reduced-motion: reduce) {
  .snowfall { animation: none }
}
