.agreed-value { flex-basis: 100%; max-width: none }

.agree {
  order: 1;
  margin-block: -0.25rem;
  margin-inline-start: auto;
  padding-inline: 0.25rem;
  color: var(--muted-foreground);
  font-weight: 400;
  text-decoration: underline;
}
