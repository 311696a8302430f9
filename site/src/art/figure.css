.cameo {
  flex: none;
  width: var(--cameo-size, 2.5rem);
  height: var(--cameo-size, 2.5rem);
  border-radius: 50%;
  background: #e7cd9b;
}
