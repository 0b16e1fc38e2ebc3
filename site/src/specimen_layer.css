.faint { opacity: 0.13; filter: sepia(1) }

.invitation {
  position: absolute;
  top: 52.5%;
  left: 53%;
  display: grid;
  margin: 0;
  font-size: 2.7cqw;
  font-style: italic;
  line-height: 1.25;
  text-align: center;
  translate: -50% -50%;
}

.invitation strong { color: var(--red); font-size: 1.3em }
