/* The album. */

.album {
  grid-area: album;
  overflow-y: auto;
}

.album > footer {
  display: flex;
  align-items: center;
  justify-content: space-between;
  gap: 0.5rem;
  margin-top: auto;
  color: #9fbdd6;
  font-size: 0.8125rem;
}

.album > footer p {
  margin: 0;
}

.album > footer button {
  flex: none;
}

.cards {
  display: grid;
  grid-template-columns: repeat(auto-fill, minmax(5.5rem, 1fr));
  gap: 1rem 0.625rem;
  margin: 0;
  padding: 0.25rem 0 0;
  list-style: none;

  /* With a layer of their own, the cards aren't painted again in each of the tank's frames. */
  will-change: transform;
}

.cards li {
  margin: 0;
}

.cards li:nth-child(odd) { --tilt: -2deg }
.cards li:nth-child(even) { --tilt: 1.5deg }
.cards li:nth-child(5n) { --tilt: 2.5deg }

.photo {
  position: relative;
  display: flex;
  flex-direction: column;
  width: 100%;
  padding: 5px 5px 0;
  border-radius: 5px;
  background: #fffaf0;
  color: var(--ink);
  box-shadow: 0 3px 10px #0008;
  rotate: var(--tilt);
  transition: box-shadow 0.4s, scale 0.2s;
}

button.photo:hover {
  z-index: 1;
  scale: 1.06;
}

.photo svg {
  width: 100%;
  height: auto;
  border-radius: 2px;
}

.photo .name {
  font-size: 0.71875rem;
  font-weight: 700;
  line-height: 2rem;
  letter-spacing: -0.02em;
  text-align: center;
  white-space: nowrap;
}

.photo .strength,
.photo .news {
  position: absolute;
  top: -0.5rem;
  right: -0.25rem;
  padding: 0 0.375rem;
  border-radius: 1rem;
  background: #bfeaf5;
  font-size: 0.75rem;
  font-weight: 700;
  line-height: 1.25rem;
}

.photo .news.first {
  background: var(--sun);
}

.photo.fresh {
  box-shadow: 0 0 0 3px var(--sun), 0 0 22px var(--sun);
}

.photo.missing {
  background: none;
  color: #9fbdd6;
  box-shadow: none;
  padding: 3px 3px 0;
  border: 2px dashed var(--panel-edge);
  rotate: none;
}

.missing .pose {
  opacity: 0.35;
}

.latest {
  --tilt: 5deg;
  position: absolute;
  top: var(--print-inset);
  right: var(--print-inset);
  width: var(--print-size);
  pointer-events: none;
}

@media (prefers-reduced-motion: no-preference) {
  .latest .photo {
    animation: snap 0.25s ease-out;
  }

  .speck {
    animation: sink 16s linear infinite;
  }
}

@keyframes sink {
  from { opacity: 0 }
  50% { opacity: 0.4 }
  to { opacity: 0; translate: 14px 130px }
}

@keyframes snap {
  from { scale: 1.25; rotate: -4deg }
}
