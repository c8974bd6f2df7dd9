.stage {
  position: relative;
  height: clamp(30rem, 100dvh - 5.25rem, min(56rem, 76vw));
  border-radius: 1rem;
  overflow: hidden;
  box-shadow: 0 6px 24px #3a261833;
}

canvas { display: block; width: 100%; height: 100%; }

@media (max-width: 52rem) {
  .stage { height: clamp(22rem, 100dvh - 20rem, 125vw); }
}
