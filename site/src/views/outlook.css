.outlook { display: flex; align-items: center; gap: 0.375rem; color: var(--good); }
.outlook.upset { color: var(--alarm); }
