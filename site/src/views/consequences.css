.consequence {
  display: flex;
  align-items: center;
  gap: 0.25rem;
  width: 100%;
  margin: 0;
  font-size: 0.75rem;
  font-weight: 600;
}

.good { color: var(--good); }
.bad { color: var(--alarm); }

.changed { font-weight: 700; color: var(--alarm); }
