.purse {
  display: flex;
  align-items: center;
  gap: 6px;
  padding: 2px 12px;
  border: 2px solid var(--brass);
  border-radius: 99px;
  background: var(--night);
  color: var(--paper);
  white-space: nowrap;
}

b { color: var(--brass); font: 700 16px var(--font-heading) }

@media (max-width: 640px) {
  .purse { padding-block: 1px; font-size: 15px; line-height: 20px }
  b { font-size: 14px }
}
