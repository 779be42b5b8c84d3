// Leaks a statement through a cache and a listener, writes private.heapsnapshot, and prints the
// statement's id, which you would otherwise find in a viewer.
const { EventEmitter } = require('events');
const { readFileSync } = require('fs');
const { writeHeapSnapshot } = require('v8');

class Statement {
  royalties = Array.from({ length: 10000 }, (_, i) => ({ payee: `Artist ${i}`, cents: i + 0.5 }));
}

function settle() {
  const statement = new Statement();
  cache.set('2026-Q4', statement);
  bus.on('paid', () => statement);
}

globalThis.cache = new Map();
globalThis.bus = new EventEmitter();
settle();

const { snapshot, nodes, strings } = JSON.parse(readFileSync(writeHeapSnapshot('private.heapsnapshot')));
for (let at = 0; at < nodes.length; at += snapshot.meta.node_fields.length) {
  const [type, name, id] = nodes.slice(at, at + 3);
  if (snapshot.meta.node_types[0][type] === 'object' && strings[name] === 'Statement') console.log(`@${id}`);
}
