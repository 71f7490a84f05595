.cameo {
  flex: none;
  width: 2.5rem;
  height: 2.8rem;
  border-radius: 50%;
  background: #eadcc6;
  fill: #3a2c26;
}
