.flying { animation: fly 320ms ease-in-out both; }

@keyframes fly {
  50% { scale: 1.6; }
  90% { opacity: 1; }
  to { translate: 0 0; opacity: 0; }
}
