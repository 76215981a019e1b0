.sign {
  display: block;
  width: 100%;
  height: auto;
  fill: none;
  stroke-linecap: round;
  stroke-linejoin: round;
}

.halo {
  opacity: 0.16;
  stroke-width: 190;
}

.glass { stroke-width: 68 }

.marked { animation: pulse 0.7s ease-in-out infinite alternate }
.marked .glass { stroke-width: 100 }
.marked .halo { opacity: 0.3; stroke-width: 300 }

@keyframes pulse {
  to { opacity: 0.4 }
}

@media (prefers-reduced-motion: reduce) {
  .marked { animation: none }
}
