.initial {
  flex: none;
  display: inline-grid;
  place-items: center;
  width: 22px;
  height: 22px;
  border-radius: 50%;
  color: white;
  font-size: 12px;
  font-weight: 700;
}

.sprite { flex: none; width: 32px; height: 32px; stroke-width: 1.2; stroke-linejoin: round; stroke-linecap: round }
