/* The rows are tall, for a thumb out of doors. */
.checklist { border: 0; display: grid; gap: 0; margin: 0; padding: 0 }
legend { font-weight: 650; margin-block-end: 0.3rem; padding: 0 }

label {
  border-block-start: 1px solid var(--border);
  cursor: pointer;
  margin: 0;
  padding-block: 0.55rem;
}

label:has(:checked) { color: var(--muted-foreground) }
