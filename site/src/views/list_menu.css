.example {
  display: flex;
  flex-wrap: wrap;
  align-items: center;
  justify-content: center;
  gap: 0.15rem 1rem;
  padding: 0.4rem 0.75rem;
  background: #1f5f4a;
  color: white;
  font-size: 0.82rem;
  text-align: center;
}

.example p { margin: 0 }
.example button { color: inherit; font-size: inherit; text-decoration: underline }

@media print {
  .example { display: none }
}
