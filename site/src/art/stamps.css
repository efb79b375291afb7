.small-stamp, .large-stamp { font-family: Helvetica, Arial, sans-serif; font-weight: 700; }

.small-stamp {
  display: inline-block;
  padding: 0.2em 0.4em;
  border: 1.5px solid;
  border-radius: 3px;
  font-size: var(--stamp-size, 0.68rem);
  line-height: 1.1;
  text-transform: uppercase;
  white-space: nowrap;
  rotate: -1.5deg;
}

.small-stamp.approved { border-radius: 1em; background: #cdeccb; }

.large-stamp {
  position: absolute;
  top: -27%;
  right: -1%;
  width: 39%;
  rotate: 8deg;
  pointer-events: none;
}

@media (prefers-reduced-motion: no-preference) {
  .large-stamp { animation: thump 0.16s ease-in; }
}

@keyframes thump {
  from { scale: 2.4; rotate: -6deg; opacity: 0; }
}
