// This runs in the page, and puts a meter on whatever is connected to the speakers.
export function addMeter() {
  const connect = AudioNode.prototype.connect;
  AudioNode.prototype.connect = function (target) {
    const meter = new AnalyserNode(this.context, { fftSize: 16384, smoothingTimeConstant: 0 });
    if (target === this.context.destination) connect.call(this, meter);
    window.audioTime = () => meter.context.currentTime;
    window.loudest = (fromHertz = 0, toHertz = Infinity) => {
      const bins = new Float32Array(meter.frequencyBinCount);
      meter.getFloatFrequencyData(bins);
      bins.fill(-Infinity, 0, (fromHertz * meter.fftSize) / meter.context.sampleRate);
      bins.fill(-Infinity, (toHertz * meter.fftSize) / meter.context.sampleRate);
      const decibels = Math.max(...bins);
      return { decibels, hertz: (bins.indexOf(decibels) * meter.context.sampleRate) / meter.fftSize };
    };
    return connect.call(this, target);
  };
  window.hears = (low, high) => {
    const { decibels, hertz } = loudest();
    return decibels > -50 && low < hertz && hertz < high;
  };
}
