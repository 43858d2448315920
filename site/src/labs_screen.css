.lab-actions { flex-wrap: nowrap; justify-content: end; --gap: .25rem }
