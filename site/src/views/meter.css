.dashboard {
  grid-template-columns: 8.5rem 1fr 8.5rem;
  padding-block: 8px;
}

@media (width >= 720px) and (height >= 480px) {
  .dashboard { min-height: 92px }
}

.prize { text-align: right }

.prize b {
  color: var(--amber);
  font-size: 2.1rem;
}

@media (width < 720px) {
  .dashboard { grid-template-columns: 4.6rem 1fr 5.6rem; gap: 18px }
  .prize b { font-size: 1.6rem }
}

@media (height < 480px) {
  .dashboard { padding-block: 2px 6px }
  .prize b { font-size: 1rem }
}

.track { margin-top: 22px }
.to-come { fill: #23243f }
.so-far { fill: #2f9dc0 }

.splash {
  position: absolute;
  bottom: 100%;
  color: var(--amber);
  font-size: 1.15rem;
  line-height: 1.2;
  translate: -50%;
}

.splash.past { color: #55556f }
.urgent b { color: var(--red) }
