.vehicle { gap: 0.5rem }
.vehicle > div { flex: 1 }
.vehicle label { display: block }
