.bench {
  --card: #10263a;
  --air: #5fd4ff;
  --steel: #a9bccd;
  --idle: #46617a;
  --shade: #0a1a29;
  border-color: #24425c;
}

.controls { --gap: 0.375rem }
.controls select { width: auto }
.run { min-width: 5.75rem }

svg { display: block; width: 100% }
