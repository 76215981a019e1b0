/* A narrow window crops the road at the sides, but never the middle 640 pixels, where the sign is. */
.street {
  position: absolute;
  inset: 0;
  width: min(100cqw, 100cqh * 1440 / 560);
  max-width: none;
  height: min(100cqh, 100cqw * 560 / 640);
  margin: auto;
  object-fit: cover;
  mask: linear-gradient(90deg, transparent, #000 4%, #000 96%, transparent);
}
