.offer:has(.warning) { margin-block: 0.625rem }
.offer .warning { max-width: 16rem; font-size: 0.8125rem; white-space: normal }
