.coach {
  --tone: var(--first-try);
  display: flex;
  flex-wrap: wrap;
  align-items: center;
  gap: 0.625rem 1.5rem;
  padding: var(--gutter) 1rem;
  border-color: color-mix(in srgb, var(--tone) 40%, transparent);
  background: linear-gradient(100deg, color-mix(in srgb, var(--tone) 16%, var(--card)), var(--card) 70%);
}
.done { --tone: var(--good); }

.coach > div { flex: 1 1 22rem; }
.coach h2 { color: var(--tone); font-size: 1rem; }
.hint { color: var(--symptom); }
.coach strong { color: var(--foreground); }

.goal { gap: 0.25rem; font-size: 0.8125rem; }
.goal progress { width: 100%; }
