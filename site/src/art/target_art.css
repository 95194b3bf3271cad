@media (prefers-reduced-motion: no-preference) {
  .rocking { animation: rock 1.7s ease-in-out infinite alternate }
  .spinning { animation: spin 9s linear infinite }
}

@keyframes rock { from { rotate: -4deg } to { rotate: 4deg } }
@keyframes spin { to { rotate: 360deg } }
