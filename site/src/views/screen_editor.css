.named-icon {
  --icon-size: 18px;
  display: inline-flex;
  align-items: center;
  gap: 0.4rem;
  vertical-align: middle;
}
