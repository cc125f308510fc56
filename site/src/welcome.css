.welcome { display: grid; align-content: start; min-height: 100dvh }
.pitch {
  display: grid; align-content: center; gap: 1rem; padding: clamp(1.5rem, 6vw, 5rem);
  background: radial-gradient(circle at 100% 0, #2748a8, transparent 65%), var(--navy);
  color: var(--foreground);
  --card: #22306b; --muted-foreground: #c3cbe8;
}
.pitch h1 { margin: 0; font-size: clamp(2rem, 4vw, 3.25rem) }
.lead { margin: 0; font-size: 1.2rem }
.stack { margin-top: 1.5rem }
.entrance { align-self: center; padding: 1.5rem }

@media (min-width: 56rem) {
  .welcome { grid-template-columns: 1fr 1fr; align-content: stretch }
}
