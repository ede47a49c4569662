/* The visitor dangles below the pointer, so as not to hide the sign that it's on. */
.carried {
  position: fixed;
  z-index: 5;
  width: 56px;
  height: 112px;
  margin: -6px 0 0 -28px;
  filter: drop-shadow(0 0 2px white) drop-shadow(3px 6px 3px #0005);
  pointer-events: none;
  transform-origin: top;
  animation: dangle 0.5s ease-in-out infinite alternate;
}

@keyframes dangle {
  from { rotate: -7deg }
  to { rotate: 7deg }
}
