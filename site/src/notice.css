.alert { display: flex; grid-area: notice; align-items: center; gap: 10px; margin-bottom: 10px }
.alert div { flex: 1 }
.alert p { margin: 0; line-height: 1.4 }

@media (max-width: 600px) {
  .alert p { font-size: 0.875rem; line-height: 1.3 }
}
