.trapdoor { transition: rotate 0.15s }
.sprung { rotate: -95deg }
