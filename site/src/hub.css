.hub {
  --tone: hsl(var(--hue) 95% 68%);
  position: absolute;
  inset: 37%;
  display: flex;
  flex-direction: column;
  align-items: center;
  justify-content: center;
  line-height: 1.15;
  text-align: center;
}

svg { width: 12cqw; margin-top: -2cqw; }
.gorget { fill: var(--tone); filter: drop-shadow(0 0 6px var(--tone)); transition: fill 0.3s; }

strong {
  max-width: 100%;
  max-height: 2.3em;
  overflow: hidden;
  color: var(--tone);
  font: italic 400 max(3.3cqw, 13px) / 1.15 var(--font-heading);
}

span { margin-top: 0.4cqw; font-size: max(1.8cqw, 9.5px); }
