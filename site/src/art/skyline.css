svg { grid-area: 2 / 1 / 3 / -1; width: 100%; height: 100% }
.cloud { animation: drift 240s linear infinite }

@keyframes drift {
  from { translate: -150px }
  to { translate: 1600px }
}
