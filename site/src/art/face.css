.pupil { animation: glance 0.5s ease-in-out infinite alternate; }

@keyframes glance {
  from { translate: -3px 0; }
  to { translate: 3px 0; }
}
