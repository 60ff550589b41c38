button { font-size: 0.85rem }
svg { cursor: pointer }
.dimmed svg { opacity: 0.3 }

.group button {
  display: flex;
  flex-wrap: wrap;
  row-gap: 0;
  align-items: center;
  justify-content: space-between;
  margin-inline: -0.4rem;
  padding-inline: 0.4rem;
  border-radius: 6px;
  white-space: nowrap;
}

.group button:hover { background: var(--rule) }
.group button[aria-pressed="true"] { background: #ffffff26; font-weight: 600 }
