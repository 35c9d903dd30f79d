section { display: block; margin-block: 0 0.9rem }
p { margin: 0 }
ul { margin: 0; padding: 0 }
li { --gap: 0.5rem; margin: 0.5rem 0 0 }

@media print {
  section { display: none }
}
