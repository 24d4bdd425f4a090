form { max-width: none; }
footer { justify-content: flex-start; }

textarea {
  field-sizing: fixed;
  height: 17rem;
  max-height: none;
  font: 1.05rem/1.5 var(--font-book);
}
