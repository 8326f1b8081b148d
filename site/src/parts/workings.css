.agreed > * { display: block }

/* Paper can't scroll sideways, so the words give way to the people's columns. */
@media print {
  .agreed { white-space: normal }
}
